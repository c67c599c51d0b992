# peermarks

Divides a team's mark among its members, according to how they rated each other.
