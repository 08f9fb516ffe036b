# Dragon Boat Drummer

Tap the beat for twenty paddlers, and coax the tempo upward without shaking the crew out of time.
