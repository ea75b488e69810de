# Fair Apprentice Placements

A library for a Go service that matches apprentices to workshops from both sides' rankings, and
explains why anyone missed a higher choice.
