<svg xmlns="http://www.w3.org/2000/svg" viewBox="0 0 32 32">
  <path d="M2 3h28v26H2z" fill="#e6cb8c"/>
  <path d="M2 3h28v19q-14-4-28-1z" fill="#b9714f"/>
  <path d="M13 9h13l-3 15q-3.5 4-7 0z" fill="#1f6f78"/>
  <path d="M2 3h28v8q-14 1-28-1z" fill="#5d4632"/>
</svg>
