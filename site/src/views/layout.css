nav .badge { color: var(--card); font-weight: 600 }
nav .badge.primary { background: var(--agreed) }
nav .badge.danger { background: var(--withdrawn) }
