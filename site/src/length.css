.length { white-space: nowrap }
