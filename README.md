# Journeys From This Door

Draws the everyday destinations of one home as a branching travel diagram.
