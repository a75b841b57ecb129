.company { display: grid; grid-template-columns: repeat(12, minmax(0, 1fr)) }
.subject { border-radius: 6px; outline: 2px solid var(--red); background: var(--red-wash) }

@media (width < 44rem) { .company { grid-template-columns: repeat(6, minmax(0, 1fr)) } }
