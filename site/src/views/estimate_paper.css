.consent { margin: 2rem 0 0; font-weight: 600; }
