Å-p#ñ