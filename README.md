# railcars

Pairs a grain cooperative's loading records with terminal unload tickets, and divides the
differences into moisture, cleaning, scale bias and apparent loss.
