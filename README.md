# itaiji
A name index that treats approved character variants (*itaiji*, 異体字) as equal.
