.change { display: grid; grid-template-columns: minmax(0, 11rem) auto minmax(0, 11rem); justify-content: center; align-items: center; gap: 1rem; }

#kept-behind { margin-top: 0.6rem; font-weight: 600; }
