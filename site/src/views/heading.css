.heading { display: flex; flex-wrap: wrap; align-items: center; gap: 0.5rem }
h1 { flex: 1 1 20rem; font-size: 1.7rem }
h1 input { width: 100%; padding-inline: 0.4rem; margin-inline-start: -0.4rem }
label { display: flex; align-items: center; gap: 0.5rem; white-space: nowrap }
.input { width: 7.25rem }
select { width: auto }
