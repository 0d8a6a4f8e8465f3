form { max-width: none; margin-top: 1.5rem }
textarea { min-height: 10rem; max-height: 50dvh; font: 1.15rem / 1.6 var(--font-serif) }
footer { align-items: center }
