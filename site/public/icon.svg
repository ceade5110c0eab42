<svg xmlns="http://www.w3.org/2000/svg" viewBox="0 0 32 32" stroke="#231f38" stroke-width="2">
  <rect x="3" y="2" width="24" height="9" rx="4" fill="#f277b0"/>
  <rect x="5" y="11" width="24" height="9" rx="4" fill="#9b87f0"/>
  <rect x="3" y="20" width="24" height="9" rx="4" fill="#f6b93b"/>
</svg>
