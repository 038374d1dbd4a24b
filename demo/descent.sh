#!/bin/bash
# A sample exhibit that reads single keys.
page() { printf '\033[2J\033[2;4H\033[1;36m%s\033[0m\n\n' "$1"; cat; }

menu() {
  page 'Down the shaft' <<'END'
          /\
   ______/||\______________
   . . . .||. . . . . . . .
   -------||====-----------    1  The old sea
   #######||###############
   ###====||###############    2  The horse mill
   #######||###############
   #######||=======~~~~####    3  The brine lake
   ########################

   Choose a level, from 1 to 3.
END
}

level() { page "$1"; printf '\n   Press a key to ride back up.'; read -rsn1 < /dev/tty; }

printf '\033[?25l'
while menu && read -rsn1 key; do
  case $key in
    1) level 'The old sea' <<'END' ;;
   Millions of years ago a shallow sea was cut off from the ocean here.
   The sun took the water and left the salt, layer upon layer. The gray
   stripes in the wall beside you are clay that storms washed in.
END
    2) level 'The horse mill' <<'END' ;;
   Horses walked in a circle in this chamber, winding a rope that lifted
   blocks of salt to the surface. They were stabled underground.
END
    3) level 'The brine lake' <<'END' ;;
   Water that seeps in dissolves the rock until it can hold no more.
   A liter of this lake has about nine times the salt of a liter of sea.
END
  esac
done
