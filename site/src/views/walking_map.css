/* The arrow buttons are placed within this, and by its width. */
.map { position: relative; container-type: inline-size }
