stet 55

limits demo
  may read $1
