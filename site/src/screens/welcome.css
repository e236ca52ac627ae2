.welcome {
  display: grid;
  justify-items: center;
  gap: 0.9rem;
  max-width: 58rem;
  margin: 0 auto;
  padding: 0 1.25rem 2.5rem;
  text-align: center;
}

h1 { font-size: clamp(2.1rem, 5vw, 3.6rem); line-height: 1.05 }
.errand { max-width: 42rem; font-size: 1.2rem }
.hint { font-size: 0.92rem }

form { display: flex; flex-flow: row wrap; justify-content: center; align-items: center; gap: 0.75rem }
label { display: flex; flex-wrap: wrap; align-items: center; gap: 0.5rem }
input { width: 5.5rem; height: 2.75rem; text-align: center }
button { height: 2.75rem; margin: 0; padding-inline: 2rem; font-size: 1.15rem }

ol { display: grid; grid-template-columns: repeat(auto-fit, minmax(14rem, 1fr)); gap: 1rem 2rem; width: 100% }
li { padding-top: 0.7rem; border-top: 1px solid var(--rule); text-align: left }
h2 { color: var(--bad); font-size: 1.2rem; font-style: italic }
