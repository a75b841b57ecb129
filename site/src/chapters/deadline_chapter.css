.verdict { outline: none; text-align: center; text-wrap: balance }
.actions { justify-content: center; gap: 0.6rem 1.25rem }
.verdict b { display: block; font-size: 2rem }
