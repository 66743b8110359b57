<svg xmlns="http://www.w3.org/2000/svg" viewBox="0 0 32 32"><rect width="32" height="32" rx="6" fill="#26234f"/><path d="M4 27v-5h11v-5h6v-5h4V7h3v20z" fill="#f0c48f"/></svg>
