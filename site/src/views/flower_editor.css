.editor { width: min(40rem, 100vw - 1.5rem); max-width: none }
header { --sprig-size: 3.4rem; display: grid; grid-template-columns: auto 1fr; align-items: center; gap: 1rem }
.traits { display: grid; grid-template-columns: repeat(auto-fill, minmax(min(10rem, 45%), 1fr)); align-items: start; gap: 0.8rem }
label { font-size: 0.88rem }
input, select { width: 100%; min-width: 0; font-size: 1rem }
