
3700744898 27732 46 3 5742
