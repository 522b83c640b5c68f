# mixed
One ordered sequence of two, three or four kinds of item, stored as a dense list for each kind.
