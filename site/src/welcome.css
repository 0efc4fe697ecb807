.welcome { display: grid; grid-template-columns: repeat(auto-fit, minmax(min(24rem, 100%), 1fr)); min-height: 100dvh }
.pitch { align-content: center; justify-content: center; padding: clamp(1.5rem, 6vw, 5rem); background: var(--case); color: #dbe3f7; font-size: 1.125rem }
.pitch h1 { color: white; font-size: clamp(2rem, 4.5vw, 3.5rem); line-height: 1.05 }
.door { display: grid; align-content: center; padding: 1.5rem }
