.check { width: 35rem; }

.change { display: grid; grid-template-columns: minmax(0, 11rem) auto minmax(0, 11rem); justify-content: center; align-items: center; gap: 1rem; }

#set-aside, #stragglers, #kept-behind { margin-top: 0.6rem; }
#kept-behind { font-weight: 600; }

h3 { font-size: 1.05rem; }

ul { display: grid; grid-template-columns: repeat(auto-fill, minmax(4.2rem, 1fr)); gap: 0.6rem; margin: 0; padding: 0; list-style: none; }
li { display: grid; gap: 0.25rem; margin: 0; font-size: 0.78rem; text-align: center; }
