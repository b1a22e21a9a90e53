ul { display: grid; grid-template-columns: repeat(auto-fill, minmax(min(20rem, 100%), 1fr)); gap: 0 1rem; margin: 0 0 0.5rem; padding: 0; list-style: none }
label { padding-block: 0.5rem; overflow-wrap: anywhere }
