<svg xmlns="http://www.w3.org/2000/svg" viewBox="0 0 48 48">
  <path d="M10 0h14v48H10A10 10 0 0 1 0 38V10A10 10 0 0 1 10 0" fill="#e4572e"/>
  <path d="M38 0H24v48h14a10 10 0 0 0 10-10V10A10 10 0 0 0 38 0" fill="#2f7fc1"/>
  <path d="M17 0h14v48H17z" fill="#33261f"/>
  <path d="M5 11q10 0 12 5l14 16q2 5 12 5" fill="none" stroke="#fff" stroke-width="3.5" stroke-linecap="round" stroke-linejoin="round"/>
</svg>
