<svg xmlns="http://www.w3.org/2000/svg" viewBox="0 0 32 32">
  <path fill="#f4d58d" d="M0 0h32v32H0z"/>
  <circle fill="#eba05f" cx="22" cy="10" r="6"/>
  <path fill="#c4574a" d="M0 18 10 8l11 11 5-4 6 5v12H0z"/>
  <path fill="#6b3a5b" d="M0 24q14-8 32 0v8H0z"/>
  <path fill="#1f2440" d="M0 25q16 6 32 1v6H0z"/>
</svg>
