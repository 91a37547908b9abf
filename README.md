# Calling a Sleeping Shed
A UDP relay that holds callers until a battery-powered controller wakes, then fits their conversations into the little awake time it can afford.
