h2 { margin: 0.25rem 0 0; font-size: 1.1rem; font-weight: 500; }

li { flex-wrap: nowrap; gap: 0.25rem; padding: 0.45rem 0; font-size: 0.85rem; }
li > div { flex: 1; min-width: 0; overflow-wrap: anywhere; }
li span, li small { display: block; }
li button { flex: none; }
li .warning { color: #f08a5d; white-space: normal; }
