ol { margin: 0; padding: 0; list-style: none; }
.long { max-height: 228px; overflow-y: scroll; padding-inline-end: 4px; scrollbar-color: var(--gold) var(--muted); }
.more { display: flex; align-items: center; justify-content: center; gap: 6px; padding-top: 5px; border-top: 1px solid var(--input); color: var(--gold); font-size: 0.92rem; line-height: 1.15; }
.more :global(svg) { flex: none; }
li { display: flex; align-items: center; gap: 10px; min-height: 35px; margin: 0; }

/* The samples stack up into one glass tube. */
.sample {
  display: flex;
  flex: 0 0 48px;
  flex-wrap: wrap;
  align-self: stretch;
  place-content: center;
  gap: 4px;
  padding: 0 4px;
  border-inline: 2px solid #dcecf266;
  background-image: linear-gradient(90deg, #0003, #fff2 25%, #0000 50%, #0004);
}

li:first-child .sample { border-top: 3px solid var(--gold); border-radius: 3px 3px 0 0; }
li:last-child .sample { border-radius: 0 0 10px 10px; }
i { width: 6px; height: 8px; border-radius: 50%; rotate: 25deg; background: #ffdf9e; box-shadow: 0 0 5px #ffd98a; }

.story { display: grid; flex: 1; padding-block: 2px; line-height: 1.15; }
b { font-weight: 500; }
.egg-count { white-space: nowrap; }
