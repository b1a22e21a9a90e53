.lapsed { max-width: 34rem; margin: 2rem auto }
