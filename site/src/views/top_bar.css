header { padding-inline: max(clamp(0.8rem, 2.4vw, 2rem), (100% - 88rem) / 2) }
.brand { font-size: 1.2rem }
.tools { gap: 0.15rem; flex-wrap: nowrap }
