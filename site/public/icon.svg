<svg xmlns="http://www.w3.org/2000/svg" viewBox="0 0 32 32" stroke="#2b2433" stroke-width="1.6" stroke-linejoin="round">
  <path fill="#c9694b" d="M1 30q8-5 10-14h10q2 9 10 14z"/>
  <path fill="#e2b374" d="M12 9h8v11h-8zM10 10q-3-8 3-8h6q6 0 3 8z"/>
</svg>
