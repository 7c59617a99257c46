<svg xmlns="http://www.w3.org/2000/svg" viewBox="0 0 32 32">
  <path d="M13.6 3.5q2.4-2.4 4.8 0L25 26H7z" fill="#ff7a1a"/>
  <path d="M11.8 9.5h8.4l1.2 4H10.6zM9.5 17.5h13l1.2 4H8.3z" fill="#fffaf0"/>
  <rect x="3" y="25.5" width="26" height="4" rx="1.5" fill="#e05e00"/>
</svg>
