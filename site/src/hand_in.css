.hand-in { display: grid; gap: 0.9rem; margin-top: 0.3rem; outline: none }
