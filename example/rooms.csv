room,seats
Studio,6
Main Hall,20
