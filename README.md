# bookbox

Call numbers for a library that keeps its books in traveling boxes.
