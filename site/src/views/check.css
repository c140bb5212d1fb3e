.check { width: 35rem; }

#set-aside, #stragglers { margin-top: 0.6rem; }

h3 { font-size: 1.05rem; }

ul { display: grid; grid-template-columns: repeat(auto-fill, minmax(4.2rem, 1fr)); gap: 0.6rem; margin: 0; padding: 0; list-style: none; }
li { display: grid; gap: 0.25rem; margin: 0; font-size: 0.78rem; text-align: center; }
