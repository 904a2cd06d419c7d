// When two texts would look the same to a pupil.
