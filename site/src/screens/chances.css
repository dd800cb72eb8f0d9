.squares { display: grid; grid-auto-flow: column; grid-auto-columns: 1fr; grid-template-rows: repeat(7, auto); gap: clamp(2px, 0.35vw, 4px); }
.square { aspect-ratio: 1; border-radius: 22%; }
.square[data-fate="worn"] { background: var(--worn); }
.square[data-fate="passed_over"] { background: var(--passed-over); }
.square[data-fate="dirty"] { background: light-dark(#a9c6e4, #3f5f82); }
.square[data-fate="at_cleaners"] { background: light-dark(#a58bcb, #7d63a6); }
.square[data-fate="just_back"] { box-shadow: inset 0 0 0 2px light-dark(#a58bcb, #7d63a6); }
.square[data-fate="unsuited"] { background: light-dark(#ddd5c8, #48413b); }
.square[data-fate="out_of_season"] { background: repeating-linear-gradient(135deg, var(--input) 0 1px, var(--linen) 1px 4px); }
.square[data-fate="not_owned"] { background: radial-gradient(var(--input) 18%, transparent 24%); }
.square[data-fate="no_outfit"] { box-shadow: inset 0 0 0 1px var(--border); }

.ends { display: flex; justify-content: space-between; margin-top: 0.3rem; font-size: 0.8rem; }
.key { display: flex; flex-wrap: wrap; gap: 0.4rem 1.25rem; padding: 0; list-style: none; font-size: 0.9rem; }
.key li { display: flex; align-items: center; gap: 0.4rem; margin: 0; }
.key .square { width: 1rem; }
