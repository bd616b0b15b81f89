/* The secretary decides by these, so a phone mustn't cut them short. */
#to-check small, .concern { white-space: normal; overflow-wrap: anywhere }
