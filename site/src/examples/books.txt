14 Jan 2024  Middlemarch
16 Feb 2024  Moby-Dick
19 Mar 2024  Anna Karenina
20 Apr 2024  Bleak House
20 May 2024  Don Quixote
18 Jun 2024  Jane Eyre
17 Jul 2024  Dune
15 Aug 2024  Rebecca
12 Sep 2024  Emma
9 Oct 2024  Dracula
3 Nov 2024  Beloved
28 Nov 2024  Wolf Hall
22 Dec 2024  Kindred
14 Jan 2025  The Hobbit
5 Feb 2025  Persuasion
27 Feb 2025  Frankenstein
21 Mar 2025  Things Fall Apart
11 Apr 2025  Pachinko
2 May 2025  Possession
22 May 2025  Piranesi
9 Jun 2025  Atonement
27 Jun 2025  Solaris
15 Jul 2025  Orlando
2 Aug 2025  Kim
19 Aug 2025  Gilead
4 Sep 2025  Stoner
20 Sep 2025  Circe
5 Oct 2025  The Leopard
20 Oct 2025  Cranford
3 Nov 2025  Housekeeping
17 Nov 2025  Lanark
30 Nov 2025  Ragtime
13 Dec 2025  Siddhartha
26 Dec 2025  Ficciones
7 Jan 2026  Passing
19 Jan 2026  Sula
31 Jan 2026  Pnin
11 Feb 2026  Candide
22 Feb 2026  Silas Marner
5 Mar 2026  Ethan Frome
15 Mar 2026  Mrs Dalloway
25 Mar 2026  Invisible Cities
4 Apr 2026  The Summer Book
13 Apr 2026  Pedro Páramo
22 Apr 2026  Giovanni's Room
1 May 2026  The Time Machine
9 May 2026  Treasure Island
17 May 2026  A Room with a View
25 May 2026  The Great Gatsby
1 Jun 2026  Animal Farm
9 Jun 2026  Cannery Row
16 Jun 2026  The Awakening
23 Jun 2026  Death in Venice
30 Jun 2026  Daisy Miller
6 Jul 2026  Train Dreams
13 Jul 2026  The Pearl
19 Jul 2026  Kitchen
25 Jul 2026  Silk
31 Jul 2026  Foster
6 Aug 2026  Bartleby
11 Aug 2026  The Dead
16 Aug 2026  White Nights
21 Aug 2026  The Overcoat
26 Aug 2026  The Little Prince
