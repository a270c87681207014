# These are samples. Use the formulas in your own contract with the terminal.

# The water that leaves a load as it dries, with its dry matter unchanged.
moisture = loaded_kg * (loaded_moisture - ticket_moisture) / (100 - ticket_moisture)

# The dockage that the terminal took off to arrive at the ticket's net weight.
cleaning = ticket_kg * ticket_dockage / (100 - ticket_dockage)

# This contract gives no credit for canola that arrives wetter.
[Canola]
moisture = max(0, loaded_kg * (loaded_moisture - ticket_moisture) / (100 - ticket_moisture))
