.gallery { display: grid; grid-template-columns: repeat(8, minmax(0, 1fr)); gap: 0.25rem }
.actions { justify-content: center; margin-top: 1rem }

@media (width < 56rem) { .gallery { grid-template-columns: repeat(6, minmax(0, 1fr)) } }
@media (width < 40rem) { .gallery { grid-template-columns: repeat(4, minmax(0, 1fr)); gap: 0 } }
