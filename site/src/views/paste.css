textarea { min-height: 12rem; max-height: 50dvh; font: 1.15rem / 1.6 var(--font-serif) }
footer { align-items: center }
