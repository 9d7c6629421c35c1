.others ul { max-height: 8rem; overflow-y: auto; margin: 0; padding-inline-start: 1.2rem }
