.talk { padding: 0.7rem 0.9rem 0.9rem; outline: none; container-type: inline-size }
h2 { font-size: 1.3rem; font-style: italic; line-height: 1.2 }
.talk > ul { display: grid; gap: 0.4rem; margin-top: 0.55rem }
