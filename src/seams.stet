// Reads the marks at a page's edge with the help of the page that it meets.
