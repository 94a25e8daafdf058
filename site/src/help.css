.help { width: min(38rem, 100vw - 1.5rem) }
header { display: flex; align-items: center; justify-content: space-between }
h2 { margin: 0; font: 700 1.4rem var(--font-heading) }
li + li { margin-top: .35rem }
.help :global(dl.shortcuts) { display: grid; grid-template-columns: repeat(auto-fit, minmax(13rem, 1fr)); column-gap: 2rem }
