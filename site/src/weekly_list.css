.tick { display: grid; grid-template-columns: 1.1rem auto; justify-content: start; align-items: center; gap: 0 .6rem; white-space: nowrap }
.tick :is(time, small) { grid-column: 2; margin: 0 }
.outcome { display: flex; flex-wrap: wrap; gap: .15rem 1rem; padding-block: .2rem; white-space: normal; overflow-wrap: anywhere }
