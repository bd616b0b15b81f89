/* The secretary decides by this, so a phone mustn't cut it short. */
.still-here { white-space: normal; font-size: 0.9rem }
