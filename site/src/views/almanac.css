.not-yet { display: grid; justify-items: center; gap: 1rem; padding-block: 4rem; font-size: 1.15rem; text-align: center }
.centered { justify-content: center }
