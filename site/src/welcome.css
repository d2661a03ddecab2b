.welcome { display: grid; grid-template-columns: repeat(auto-fit, minmax(min(24rem, 100%), 1fr)); min-height: 100dvh }
.pitch { --stick-size: 4rem; display: grid; align-content: center; padding: clamp(1.5rem, 6vw, 5rem); color: white; background: linear-gradient(160deg, #53308f, #2c1656) }
.pitch h1 { font-size: clamp(1.9rem, 4.5vw, 3.4rem); line-height: 1.05 }
.pitch p { max-width: 28rem; font-size: 1.25rem; color: #e4d9fa }
.pitch ul { padding: 0; list-style: none }
.pitch li { display: flex; align-items: center; gap: .75rem }
.door { display: grid; align-items: center; padding: 1.5rem }
