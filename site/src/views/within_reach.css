li { align-items: center; }
