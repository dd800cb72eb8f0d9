<svg xmlns="http://www.w3.org/2000/svg" viewBox="0 0 100 100"><path fill="#bd5c35" d="M39 16L24 21Q17 24 15 33L7 76L19 79L27 46V78L29 86H71L73 78V46L81 79L93 76L85 33Q83 24 76 21L61 16Q50 25 39 16Z"/></svg>
