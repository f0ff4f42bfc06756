# Switchlist

Turns a track diagram, the cars standing on it and their waybills into a list of switching moves.
