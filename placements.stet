// Places apprentices with workshops, from both sides' rankings.
