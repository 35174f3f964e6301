p { font-size: 0.8125rem }
rect { fill: var(--primary-text) }
text { fill: var(--muted-foreground); font-size: 14px }
