<svg xmlns="http://www.w3.org/2000/svg" viewBox="-16 -16 32 32"><g fill="#2a56b8"><rect x="-11" y="-11" width="22" height="22"/><rect x="-11" y="-11" width="22" height="22" transform="rotate(45)"/></g><g fill="#e9b13c"><rect x="-5" y="-5" width="10" height="10"/><rect x="-5" y="-5" width="10" height="10" transform="rotate(45)"/></g></svg>
