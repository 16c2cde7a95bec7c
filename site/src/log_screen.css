.parts { margin-bottom: 1rem }
