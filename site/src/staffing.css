section { scroll-margin-top: 5rem }
