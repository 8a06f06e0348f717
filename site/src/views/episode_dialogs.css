.remove { margin-right: auto }
