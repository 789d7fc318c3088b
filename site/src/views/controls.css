.forecast { display: grid; grid-template-columns: repeat(4, 1fr); margin: 0; padding: 0; }
li { display: grid; justify-items: center; gap: 0.15rem; margin: 0; padding: 0.35rem 0; font-size: 0.8rem; }
.certain { border-radius: 10px; background: var(--paper); font-weight: 700; }

.spell { width: 1.6rem; height: 1.6rem; }
.settled { color: #d98a0b; }
.breezy { color: #4d8b87; }
.wet { color: var(--rain); }

.buttons { display: grid; grid-template-columns: 1fr 6rem; gap: 0.5rem; }
button { min-height: 2.6rem; font-size: 1rem; }
.advice { min-height: 3lh; font-size: 0.85rem; line-height: 1.35; }

.invitation { display: grid; gap: 0.25rem; text-align: center; }
