.portrait { --sprig-size: 3.6rem; display: flex; align-items: center; gap: 0.9rem; margin-block: -0.6rem 0.6rem }
.portrait p { font-size: 1.08rem; font-style: italic }
