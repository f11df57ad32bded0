.choices { display: grid; gap: .5rem; justify-items: start }
