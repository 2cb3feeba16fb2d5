# Notes on the Clothesline

A hidden-destination game for the terminal, written in Stet.
